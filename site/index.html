<!doctype html>
<html lang="en">
<head>
  <meta charset="utf-8">
  <meta name="viewport" content="width=device-width, initial-scale=1">
  <title>Tower Restoration Board</title>
  <meta name="description" content="Ranks storm-damaged phone towers by the service that they would really restore.">
  %SCRIPTS%
  %STYLES%
</head>
<body></body>
</html>
