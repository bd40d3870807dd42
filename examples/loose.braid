# The red ribbon only rides across the others, and the plum one is never picked up.
title: A plait that falls apart
colors: crimson, gold, teal, navy, plum

Take the leftmost strand over three.
Take the leftmost strand over one.
Take the second strand from the right over three.
Take the fourth strand from the left, and bring it to the left over one.
