{"sample_change_seconds": 600, "spot_move_seconds": 60, "samples": [{"name": "p", "edge_ev": 7112, "scan_seconds": 300, "target_noise": 0.0012, "mode": "fluorescence"}, {"name": "q", "edge_ev": 7112, "scan_seconds": 300, "target_noise": 0.002, "mode": "fluorescence"}], "drop_scans": ["p_0001.xdi", "p_0002.xdi"]}
