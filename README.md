# ladder
Numbers that may take only certain values, such as price ticks or preferred sizes.
