<!doctype html>
<html lang="en">
<head>
  <meta charset="utf-8">
  <meta name="viewport" content="width=device-width, initial-scale=1">
  <title>Seven Short Summers</title>
  <meta name="description" content="Ripple an Arctic caterpillar across the tundra, basking for speed and choosing where to freeze.">
  <meta name="theme-color" content="#10182e">
  <link rel="icon" href="/icon.svg">
  %SCRIPTS%
  %STYLES%
</head>
<body></body>
</html>
