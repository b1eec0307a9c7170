# files: geometry/formgeom.py
