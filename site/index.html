<!doctype html>
<html lang="en">
<head>
  <meta charset="utf-8">
  <meta name="viewport" content="width=device-width, initial-scale=1">
  <title>Dents From Yesterday's Page</title>
  <meta name="description" content="A pencil puzzle. Each stroke dents the sheets beneath it, and those grooves steer you tomorrow.">
  %SCRIPTS%
  %STYLES%
</head>
<body></body>
</html>
