a0 a1 a2 a3 a4 a5 a6 a7 a8 a9 a10 a11 a12 a13 a14 a15 a16 a17 a18 a19 a20 a21 a22 a23 a24 a25 a26 a27 a28 a29 a30 a31 a32 a33 a34 a35 a36 a37 a38 a39 a40 a41 a42 a43 a44 a45 a46 a47 a48 a49 a50 a51 a52 a53 a54 edit a56 a57 a58 a59 a60 a61 a62 a63 a64 a65 a66 a67 a68 a69 a70 a71 a72 a73 a74 a75 a76 a77 a78 a79 a80 a81 a82 a83 a84 a85 a86 a87 a88 a89 a90 a91 a92 a93 a94 a95 a96 a97 a98 a99a0 a1 a2 a3 a4 a5 a6 a7 a8 a9 a10 a11 a12 a13 a14 a15 a16 a17 a18 a19 a20 a21 a22 a23 a24 a25 a26 a27 a28 a29 a30 a31 a32 a33 a34 a35 a36 a37 a38 a39 a40 a41 a42 a43 a44 a45 a46 a47 a48 a49 a50 a51 a52 a53 a54 a55 a56 a57 a58 a59 a60 a61 a62 a63 a64 a65 a66 a67 a68 a69 a70 a71 a72 a73 a74 a75 a76 a77 a78 a79 a80 a81 a82 a83 a84 a85 a86 a87 a88 a89 a90 a91 a92 a93 a94 a95 a96 a97 a98 a99a0 a1 a2 a3 a4 a5 a6 a7 a8 a9 a10 a11 a12 a13 a14 a15 a16 a17 a18 a19 a20 a21 a22 a23 a24 a25 a26 a27 a28 a29 a30 a31 a32 a33 a34 a35 a36 a37 a38 a39 a40 a41 a42 a43 a44 a45 a46 a47 a48 a49 a50 a51 a52 a53 a54 edit a56 a57 a58 a59 a60 a61 a62 a63 a64 a65 a66 a67 a68 a69 a70 a71 a72 a73 a74 edit a76 a77 a78 a79 a80 a81 a82 a83 a84 a85 a86 a87 a88 a89 a90 a91 a92 a93 a94 a95 a96 a97 a98 a99‚u‡ñX`ë`¶EâdèÇ7¶EâdèÇ7¶EâdèÇ7!’ìRe!’ìRe!’ìRefj»FÖ7ËµD¶Bû3‘»/á„‹3‘»/á„‹3‘»/á„‹—è6pî)—è6pî)—è6pî)3¡Ë'Ä3¡Ë'Ä3¡Ë'Ä—Õp'ÃÇO—Õp'ÃÇOSw³îXÖYÙ¥+$ÔH›<F`$µ™¬œS1õµ™¬œS1õµ™¬œS1õ%lb?Ô~%lb?Ô~†Ï5†Ï5A'ýœ(ÒÒŽj×B’èÒŽj×B’è]óø¸zeÜµŒËE(ÜµŒËE(¬üë¿‹¾mš’®§ÿš’®§ÿûüÛ×šù#ûüÛ×šù#LZó‰Õç$LZó‰Õç$LZó‰Õç$Ç’z†ÐjÊ)@M±py*5Ÿ0h—Sà5þ¶&ÖÈC‚7å:ºoÅK8ï®Úú—!9Ðb§eH=Ðb§eH=Ðb§eH=™dÞ!GEJ@™dÞ!GEJ@™dÞ!GEJ@pïŽ_k@§aN¥d©£A§aN¥d©£A§aN¥d©£ACˆsîÊr$ECˆsîÊr$Ež·Šr4F_¿þÚ)ˆ²H_¿þÚ)ˆ²H_¿þÚ)ˆ²H§ìºiJ§ìºiJ+%¦‘²ÕR+%¦‘²ÕR+%¦‘²ÕR³“Q]`Q^ð­×1_K)ìs¾5` Î¹æÕ_aå™JtKbdƒZ÷¯f¥YeSžz‚d–eSžz‚d–eäÒ&ïÌ{HhäÒ&ïÌ{Hhœêoììiœêoììi3¸ÄÞ¦;k3¸ÄÞ¦;k3¸ÄÞ¦;kõ/u§‹Ý%nü¾j¹)qo¸4U×;Çro¸4U×;Çro¸4U×;ÇrØ*òÍ,¸ÒuØ*òÍ,¸Òuµ|[Ö|µ|[Ö|Ú0™I5Å}QÚV__Xþ}Î·¡×FC´dú¶EâdèÇ7QÚV__Xþ}ƒ­B‡«üú’ªØ|–ÿÉ“¸j