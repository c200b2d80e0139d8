<!doctype html>
<html lang="en">
<head>
  <meta charset="utf-8">
  <meta name="viewport" content="width=device-width, initial-scale=1">
  <title>Soft Ground with Uncle</title>
  <meta name="description" content="Cross a bog with a silent uncle. Every tussock is a subject, and the ground trembles near what he won't discuss.">
  <link rel="icon" href="/icon.svg">
  %SCRIPTS%
  %STYLES%
</head>
<body></body>
</html>
