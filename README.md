# Bridge element condition rollup

Takes a bridge inspector's element notes, a line at a time. Type `help` for the commands.
