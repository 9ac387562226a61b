part of copying
