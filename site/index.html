<!doctype html>
<html lang="en">
<head>
  <meta charset="utf-8">
  <meta name="viewport" content="width=device-width, initial-scale=1">
  <title>Night Line Cover Board</title>
  <meta name="description" content="A shift board for an overnight helpline: who answers next, who needs a break, and who is owed a debrief.">
  <link rel="icon" href="/moon.svg">
  %SCRIPTS%
  %STYLES%
</head>
<body></body>
</html>
