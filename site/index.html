<!doctype html>
<html lang="en">
<head>
  <meta charset="utf-8">
  <meta name="viewport" content="width=device-width, initial-scale=1">
  <title>The Driverless Bobsled</title>
  <meta name="description" content="Choose a starting line and when four pushers jump aboard, then watch an unsteered sled ride the banked ice.">
  <link rel="icon" href="/icon.svg">
  %SCRIPTS%
  %STYLES%
</head>
<body></body>
</html>
