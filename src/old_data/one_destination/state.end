
471130144 22858 33 2 5019
