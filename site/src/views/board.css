.board { user-select: none; }
