# files: python/formulas.py
