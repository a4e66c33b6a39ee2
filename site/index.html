<!doctype html>
<html lang="en">
<head>
  <meta charset="utf-8">
  <meta name="viewport" content="width=device-width, initial-scale=1">
  <meta name="description" content="Stretch a cable-knit swatch, drop a stitch to start a ladder, or pull the loose end and watch the rows pop away.">
  <link rel="icon" href="/icon.svg">
  <title>Unravel the Fisherman’s Sweater</title>
  %SCRIPTS%
  %STYLES%
</head>
<body></body>
</html>
