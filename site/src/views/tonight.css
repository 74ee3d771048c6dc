.tonight { display: grid; grid-template-columns: minmax(0, 1fr) 19.5rem; align-items: start; gap: 0.85rem }
.floor, aside { display: grid; grid-template-columns: minmax(0, 1fr); gap: 0.85rem }
.team { display: grid; grid-template-columns: repeat(4, minmax(0, 1fr)); gap: 0.85rem }

@media (width < 72rem) {
  .tonight { grid-template-columns: minmax(0, 1fr) }
  aside { grid-template-columns: repeat(auto-fit, minmax(min(19rem, 100%), 1fr)) }
}

@media (width < 50rem) {
  .team { grid-template-columns: repeat(2, minmax(0, 1fr)); gap: 0.5rem }
}
