expect letter_reference(9999) == "L10000"
expect follow_up_reference(9999) == "F10000"
