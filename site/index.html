<!doctype html>
<html lang="en">
<head>
  <meta charset="utf-8">
  <meta name="viewport" content="width=device-width, initial-scale=1">
  <title>The Hamster's Floor Plan</title>
  <meta name="description" content="Connect tubes and chambers for a hamster that decides for itself which is the bedroom, the pantry and the toilet.">
  <link rel="icon" href="/hamster.svg">
  %SCRIPTS%
  %STYLES%
</head>
<body></body>
</html>
