.tonight { display: grid; grid-template-columns: minmax(0, 1fr); gap: 0.85rem }
.team { display: grid; grid-template-columns: repeat(4, minmax(0, 1fr)); gap: 0.85rem }

@media (width < 50rem) {
  .team { grid-template-columns: repeat(2, minmax(0, 1fr)); gap: 0.5rem }
}
