# files: legacy/cards.py
