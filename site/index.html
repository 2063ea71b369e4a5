<!doctype html>
<html lang="en">
<head>
  <meta charset="utf-8">
  <meta name="viewport" content="width=device-width, initial-scale=1">
  <title>How High the Hat</title>
  <meta name="description" content="Hold the hat for a troupe of halling dancers, and find out how high each can kick before practice tires them out.">
  %SCRIPTS%
  %STYLES%
</head>
<body></body>
</html>
