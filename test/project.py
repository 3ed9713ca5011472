"""Gives the scripts the project's folder, and the old reader from it."""

import sys
from pathlib import Path

ROOT = Path(__file__).resolve().parent.parent
sys.path.insert(0, str(ROOT / "legacy"))
import cards

__all__ = ["ROOT", "cards"]
