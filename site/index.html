<!doctype html>
<html lang="en">
<head>
  <meta charset="utf-8">
  <meta name="viewport" content="width=device-width, initial-scale=1">
  <title>Sharing Out the Nanometers</title>
  <meta name="description" content="An error budget that adds fixed, random and shared errors upward, and hands allowances down to teams.">
  %SCRIPTS%
  %STYLES%
</head>
<body></body>
</html>
