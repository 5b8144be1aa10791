"""What the scripts in test/ share.

None of it shares code with the program. It works from the farm file and the printed reports alone.
"""
