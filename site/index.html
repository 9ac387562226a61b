<!doctype html>
<html lang="en">
<head>
  <meta charset="utf-8">
  <meta name="viewport" content="width=device-width, initial-scale=1">
  <title>Two Pictures, One Fan</title>
  <meta name="description" content="Draw on a pleated fan from the left and from the right, and print one sheet that folds into both pictures.">
  <link rel="icon" href="/icon.svg">
  %SCRIPTS%
  %STYLES%
</head>
<body></body>
</html>
