# The Hundredth Copy

A terminal game. Guard the founding memo of a mighty institution through a hundred seasons of
photocopying, while ten thousand employees obey whatever it now appears to say.
