Shared latest is 0.

To show images given urls:
  1. Queue a task on "timer", call "timeout".
  2. For each url of urls, run update the image with url.

To update the image given url:
  1. Set latest to latest + 1.
  2. Let mine be latest.
  3. Queue a task on "network":
    1. If mine is not latest, abort these steps.
    2. Queue a microtask, call "then".
    3. Call "load" with url.
