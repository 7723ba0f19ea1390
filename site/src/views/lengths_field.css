input { min-width: 0; width: 100%; text-overflow: ellipsis; }
