# No focus event, and change came before input.
run click a checkbox with false, false
call "click" threw "TypeError"
call "onerror" with "TypeError"
call "change"
call "input"
returned true
