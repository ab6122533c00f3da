<!doctype html>
<html lang="en">
<head>
  <meta charset="utf-8">
  <meta name="viewport" content="width=device-width, initial-scale=1">
  <title>Shuffling the Potsherds</title>
  <meta name="description" content="Reorder undated pits until their pottery styles rise and fade in spindles.">
  %SCRIPTS%
  %STYLES%
</head>
<body></body>
</html>
