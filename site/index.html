<!doctype html>
<html lang="en">
<head>
  <meta charset="utf-8">
  <meta name="viewport" content="width=device-width, initial-scale=1">
  <meta name="description" content="Design a carton on a model that turns, and print its cutting pattern with a serial number on every box.">
  <link rel="icon" href="/icon.svg">
  <title>First Product Box Builder</title>
  %SCRIPTS%
  %STYLES%
</head>
<body></body>
</html>
