J°€ÕÐdr¢	X·H‹±T7æC›½Ž:ì“œ*‘ì¶;<