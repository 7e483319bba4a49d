þî‡GP”ûê¦.Í¼
‰nŽÚgºQñòßÙžs^u,(éØÐ”öl¼ieS°Æ§˜SµÙþ5]3YìŽÀcoìùÄÏkÝßØ0<¡Gdâ§¦`e§™~0ÎT
yènï}j§…EÍ-tàvJ9$Ü¬ê$/½ßþ%A‰(‡Û+2.ÍúVIr¡nn³¿Csóžj¾/Œ~cØÊÝ¸ãùßÞ+Ç-Á+‰ˆ·s»–Á§ì±JTÝÂ‚¢ûß!Í¡4xÎu¯›Í
àÊîÃµSâØ×ÃcÕ<ƒ	7ñVå‹ÂA îNøbDi¥¥pO`¥èŽTz5­3»ÉòŠ]žú)g‡0TFÃM‚ûÇ©¦³ñ\€Mé&¥Cs`8€¿¢‰§ÕP¸þ¢·Q§¨Žª/£Ó&ÈÚ óþ¸§ÀÇXP)kÓ>RgJ£šý¬öésìô¯G]Îº=-˜S¦*a°Æts6˜Ô