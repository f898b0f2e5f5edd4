# Blame the Dog

A stealth game for the terminal, in which a cat knocks things off shelves and arranges for her
owner's own reasoning to clear her.
