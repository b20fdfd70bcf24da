<!doctype html>
<html lang="en" class="dark">
<head>
  <meta charset="utf-8">
  <meta name="viewport" content="width=device-width, initial-scale=1">
  <meta name="description" content="Draw loosely, and get the clean lines and checker shading that a pixel artist would choose.">
  <link rel="icon" href="/icon.svg">
  <title>The Tidy Pixel Pen</title>
  %SCRIPTS%
  %STYLES%
</head>
<body></body>
</html>
