# files: legacy/paged_script.py
