// Makes light curves of a spotted, flaring star with planets, and records what caused every dip.
