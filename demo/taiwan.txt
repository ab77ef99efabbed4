# A converted term, and what Taiwan prefers.
軟件 軟體
內存 記憶體
程序 程式 程序  # A program, or a procedure.
