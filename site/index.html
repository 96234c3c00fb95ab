<!doctype html>
<html lang="en">
<head>
  <meta charset="utf-8">
  <meta name="viewport" content="width=device-width, initial-scale=1">
  <title>Solar Farm Drone Garden</title>
  <meta name="description" content="Wire solar panels into humming chords, and send drawn clouds across them.">
  %SCRIPTS%
  %STYLES%
</head>
<body></body>
</html>
