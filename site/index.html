<!doctype html>
<html lang="en">
<head>
  <meta charset="utf-8">
  <meta name="viewport" content="width=device-width, initial-scale=1">
  <title>When must the driver stop?</title>
  <meta name="description" content="A drill for trucking dispatchers: read a duty strip, and find the minute at which driving must stop.">
  %SCRIPTS%
  %STYLES%
</head>
<body></body>
</html>
