# The second image replaced the first, and its listener threw.
run show images with ["a.png", "b.png"]
returned
call "load" with "b.png" threw "TypeError"
reported "TypeError"
call "then"
call "timeout"
