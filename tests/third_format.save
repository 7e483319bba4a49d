ôª‰=±ïómÕ'ž³§‘`µÃÏ,¯ŠƒìjAF(„i oùä³çØD!÷úô›Î•µJ	¿¢Ò†Á‚ÈUGÏ}jÀm÷MAE¦±µðfÎj›1GšÞ$õóæ‚bXeâÂŠ¢…¨5ÝÌ	_¶Á]ž¼øÄ áX»¯®º\ppÅç;¬­Î€
S¶Ð@õ)V.ëGØæt˜H4ÄýRŒ+_´`!4½!É~{´¾a=Áq±ß&ö…î‚a[–¼ÒÜ#Í‹drl>³€9Ï{ë¿ì—Fñ‡¾Úí@ùów–%í~hæ{ß^%µæ]Mª™[)ìÃòXo¢ï÷‚÷V°€näÔþÍ=2h
é5 .ÌlÆþ"%DºCÙXõÈ-VñµÕÕÐ)‘’ÂCo‚p.OüP