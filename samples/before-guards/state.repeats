šŽ1cõ«Ó«QØFj[‹x,ÎøÏ“/Î¥FŸ³3~{