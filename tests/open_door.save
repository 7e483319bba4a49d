Ébý¤6WHáÔ&:T
DÒ¤óüõ’k}©2_É§ÅLÇ°!du—•ê#Ô¢FdÄƒ–:ÄÖˆEaRöjðä°iÿKrã¶ÉSvóÓQéIžÒŸDwpÉMã5sQ_4â6zµïŒiÌ²]_`ÏYe8„€T;bÆøeÂÅ_¼	I„6UL–1ÌÊ6ÉeJ8U•póTP-l ]Tl÷£s«ù¿?‹}Øgb1á·% â[²ˆ„<ŽÔöÍ»:ŠM[µ¢£¤K¦!Ô´4}i+Rl