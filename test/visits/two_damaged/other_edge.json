{"sample_change_seconds": 600, "spot_move_seconds": 60, "samples": [{"name": "p", "edge_ev": 7110, "scan_seconds": 300, "target_noise": 0.0008, "mode": "fluorescence", "spots": 5}, {"name": "q", "edge_ev": 7112, "scan_seconds": 300, "target_noise": 0.01, "mode": "fluorescence"}]}