<!doctype html>
<html lang="en">
<head>
  <meta charset="utf-8">
  <meta name="viewport" content="width=device-width, initial-scale=1">
  <title>Herring in the Dark</title>
  <meta name="description" content="A pursuit puzzle. Call into the dark, herd the unseen herring with curtains of bubbles, and lunge when you are sure.">
  <meta name="theme-color" content="#02080f">
  %SCRIPTS%
  %STYLES%
</head>
<body></body>
</html>
