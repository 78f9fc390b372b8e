<!doctype html>
<html lang="en">
<head>
  <meta charset="utf-8">
  <meta name="viewport" content="width=device-width, initial-scale=1">
  <title>Print Stencil Separator</title>
  <meta name="description" content="Sorts the colored shapes of a drawing onto a few strong stencils, and makes full-size cutting patterns.">
  %SCRIPTS%
  %STYLES%
</head>
<body></body>
</html>
