# The log doesn't say what the listeners threw or returned.
run click a checkbox with false, false
call "focus" threw ?
call "onerror" with ?
call "click" returned ?
returned false
