<!doctype html>
<html lang="en">
<head>
  <meta charset="utf-8">
  <meta name="viewport" content="width=device-width, initial-scale=1">
  <title>The Round That Never Ends</title>
  <meta name="description" content="Miniature golf on a course that builds each new hole from your last one.">
  <meta name="theme-color" content="#14382b">
  <link rel="icon" href="/icon.svg">
  %SCRIPTS%
  %STYLES%
</head>
<body></body>
</html>
