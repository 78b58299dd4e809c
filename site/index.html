<!doctype html>
<html lang="en">
<head>
  <meta charset="utf-8">
  <meta name="viewport" content="width=device-width, initial-scale=1">
  <title>Gnaw the Lion Free</title>
  <meta name="description" content="A dice game on a rope net. You are the mouse, and you have ten turns.">
  <meta name="theme-color" content="#111830">
  <link rel="icon" href="/icon.svg">
  %SCRIPTS%
  %STYLES%
</head>
<body></body>
</html>
