# files: legacy/pack_format.py legacy/menu_walker.py
