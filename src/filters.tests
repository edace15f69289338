expect read_choice("true", :yes_no) == :term("true") and read_choice("yes", :yes_no) is none
