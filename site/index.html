<!doctype html>
<html lang="en">
<head>
  <meta charset="utf-8">
  <meta name="viewport" content="width=device-width, initial-scale=1">
  <title>Feathers That Catch the Light</title>
  <meta name="description" content="A logic puzzle. Set the tilt of every feather on a hummingbird’s throat, from counts of how many flash as it turns its head.">
  <meta name="theme-color" content="#0a191c">
  <link rel="icon" href="icon.svg">
  %SCRIPTS%
  %STYLES%
</head>
<body></body>
</html>
