<!doctype html>
<html lang="en">
<head>
  <meta charset="utf-8">
  <meta name="viewport" content="width=device-width, initial-scale=1">
  <title>Promised Effort, Charged Salary</title>
  <meta name="description" content="Compare the time promised to research grants with what payroll charged, and find salary that landed on the wrong grant.">
  %SCRIPTS%
  %STYLES%
</head>
<body></body>
</html>
