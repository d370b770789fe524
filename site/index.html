<!doctype html>
<html lang="en">
<head>
  <meta charset="utf-8">
  <meta name="viewport" content="width=device-width, initial-scale=1">
  <title>Do Not Shake</title>
  <meta name="description" content="Tilt a tray of soda bottles, and use their eruptions to fire them where no tilt could.">
  <meta name="theme-color" content="#0e4446">
  <link rel="icon" href="/icon.svg" type="image/svg+xml">
  %SCRIPTS%
  %STYLES%
</head>
<body></body>
</html>
