# A character and its counterparts, the likeliest first.
发 發 髮
干 幹 乾 干
后 後 后
面 面 麵
余 餘 余
头 頭
现 現
软 軟
内 內
诗 詩
国 國
读 讀
这 這
个 個
