<!doctype html>
<html lang="en">
<head>
  <meta charset="utf-8">
  <meta name="viewport" content="width=device-width, initial-scale=1">
  <meta name="description" content="A troubleshooter for comic coloring. Pick the picture that looks like yours, and get the changes that fix your layers.">
  <title>Why the Color Looks Wrong</title>
  %SCRIPTS%
  %STYLES%
</head>
<body></body>
</html>
