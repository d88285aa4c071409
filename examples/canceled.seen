# The click was canceled, but input fired anyway.
run click a checkbox with false, false
call "focus"
call "click" returned false
call "input"
returned false
