<!doctype html>
<html lang="en">
<head>
  <meta charset="utf-8">
  <meta name="viewport" content="width=device-width, initial-scale=1">
  <title>Query Filter Rewrite Lab</title>
  <meta name="description" content="Rewrite a SQL filter, and see the row with a NULL that breaks it.">
  %SCRIPTS%
  %STYLES%
</head>
<body></body>
</html>
