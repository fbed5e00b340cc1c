<html xmlns="http://www.w3.org/1999/xhtml">
  <head><title>The Moon</title></head>
  <body><p>The tide comes in twice a day.</p></body>
</html>
