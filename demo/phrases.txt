# A phrase, its conversion and its weight.
头发 頭髮 6
发现 發現 5
回头 回頭 4
皇后 皇后 5
面包 麵包 5
软件 軟件 5
海内 海內 5
读诗 讀詩 3
回头发现 回頭發現 2
