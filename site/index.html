<!doctype html>
<html lang="en" class="dark">
<head>
  <meta charset="utf-8">
  <meta name="viewport" content="width=device-width, initial-scale=1">
  <meta name="description" content="A tally of the rope and hardware that a caving team rigs on the way down, and counts back on the way out.">
  <link rel="icon" href="icon.png">
  <title>Rope Left in the Bags</title>
  %SCRIPTS%
  %STYLES%
</head>
<body></body>
</html>
