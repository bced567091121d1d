# starspot
A library for C that makes light curves of a spotted, flaring star with planets, and records what caused every dip.
