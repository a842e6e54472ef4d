# Brace the Giant Kite

A structure puzzle for the terminal: lash a few bamboo poles across a great round kite, so that no
part of its frame can flex.
