# Written in the manner of the HTML Standard, but not a quotation of it.

To click a checkbox given checked, disabled:
  1. If disabled is true, return checked.
  2. Optionally, run fire an event with "focus".
  3. Let allowed be the result of running fire an event with "click".
  4. If allowed is false, return checked.
  5. In either order:
    1. Run fire an event with "input".
    2. Run fire an event with "change".
  6. If checked is true, return false.
  7. Otherwise, return true.

To fire an event given name:
  1. Try:
    1. Let answer be the result of calling name.
    2. If answer is false, return false.
  2. Catch any error as error:
    1. Call "onerror" with error.
  3. Return true.
