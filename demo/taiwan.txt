# A converted term, and what Taiwan prefers.
軟件 軟體
內存 記憶體
