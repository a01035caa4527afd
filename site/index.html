<!doctype html>
<html lang="en">
<head>
  <meta charset="utf-8">
  <meta name="viewport" content="width=device-width, initial-scale=1">
  <title>An Islet’s Shore Unrolled</title>
  <meta name="description" content="Beach surveys round an islet, as one endless strip that separates sand shifted along the shore from sand that has left it.">
  %SCRIPTS%
  %STYLES%
</head>
<body></body>
</html>
